// Only has its row recorded. tests/sql_rows.tests reads some.
import io
import sql
import local/doubledouble { DoubleDouble, pi }

data State is sql.Row { id: Int, x: DoubleDouble }

fn main() {
  io.make_folders("data")
  Console.print("{State { id: 1, x: pi }.x}")  // 3.1415926535897932384626433832795
}
