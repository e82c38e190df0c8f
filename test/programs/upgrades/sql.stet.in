// Only has its row recorded. tests/saving/sql_rows.tests reads some.
import io
import sql
import local/doubledouble { DoubleDouble, pi }
// now: import local/doubledouble { SavedNumber, pi }

data State is sql.Row { id: Int, x: DoubleDouble }
// now: data State is sql.Row { id: Int, x: SavedNumber }

fn main() {
  x = pi
  // now: x = SavedNumber { number: pi }
  io.make_folders("data")
  Console.print("{State { id: 1, x }.x}")  // 3.1415926535897932384626433832795
}
