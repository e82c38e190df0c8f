// Saves some numbers in a store on its first run, and loads them on every run.
import server/rules
import server/saved_state
import server/store
import local/doubledouble { DoubleDouble, one, pi, zero }
// now: import local/doubledouble { SavedNumber, one, pi, zero }

type State { xs: store.Table<Int, DoubleDouble> = store.Table() }
// now: type State { xs: store.Table<Int, SavedNumber> = store.Table() }

State is store.Tables

State is saved_state.Stored {
  fn rules(_before: State, _after: State, edit _tx: saved_state.Tx) {}
}

const database = saved_state.Database<State>.new()

fn main() {
  with saved_state.Store = database.open() {
    if database.state().xs.size() == 0 {
      database.change(rules.no_caller(), (state, _) => {
        for i, x in [pi, zero.div(zero), one.neg().div(zero)] { state.xs.put(i, x) }
        // now: for i, x in [pi, zero.div(zero), one.neg().div(zero)] { state.xs.put(i, SavedNumber { number: x }) }
      })
    }

    Console.print("{database.state().xs.all().map(row => row.value())}")  // [3.1415926535897932384626433832795, NaN, -Infinity]
  }
}
