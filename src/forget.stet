// Removes versions for good.
import ./ranges { Range }
import ./record
import ./replica { Replica }
import ./sides { Both }
import ./versions { Store }

pub fn forget(replicas: Both<Replica>, range: Range) {
  claim before Store.remove(_, version) { range.first <= version.number <= range.last }

  _turn = record.take_turn(replicas)
  var store = Store.new(replicas)
  chosen = store.list_in(range)
  for listed in chosen { store.remove(listed.version) }
  for side in Set.of(chosen.map(listed => listed.version.side)) { store.finish_removing(side) }
  for listed in chosen { Console.line("forgot version {listed.version.number}") }
}
