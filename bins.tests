type FewZones = Int where 0 <= it < 5
type Row = Int where 0 <= it < 2
type Step = put(FewZones, Row, Column) | remove(FewZones)
data Entry { zone: Int, row: Int, column: Int }

test "bins agree with a list of where each zone was put" (steps: List<Step>, from: Column) {
  var bins = Bins.new(5, 2), newest_first = List<Entry>()
  for step in steps {
    match step {
      :put(zone, row, column) => {
        bins.put(zone, row, column)
        newest_first.retain(entry => entry.zone != zone)
        newest_first.insert(0, Entry { zone, row, column })
      }
      :remove(zone) => {
        bins.remove(zone)
        newest_first.retain(entry => entry.zone != zone)
      }
    }

    for row in 0..2 {
      later = newest_first.filter(entry => entry.row == row and entry.column >= from)
      expect bins.first_from(row, from) == later.min_by(entry => entry.column)?.zone
    }

    for at, entry in newest_first {
      older = newest_first[at + 1..]
      behind = older.first_where(other => other.row == entry.row and other.column == entry.column)
      later = newest_first.filter(other => other.row == entry.row and other.column > entry.column)
      expect bins.after(entry.zone) == (behind?.zone else later.min_by(other => other.column)?.zone)
    }
  }
}
