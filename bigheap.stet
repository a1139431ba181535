// An allocator whose references are two bytes, in a heap of megabytes.

pub module

import ./reference

pub type Ref = reference.Ref
