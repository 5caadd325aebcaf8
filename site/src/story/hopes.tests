import ../rules/life { Depth }
import ../rules/neighbors { Neighbor }
import ../rules/vows { Deed, Vow }

test "every plan has words of its own, which name the neighbor who made it" {
  var names = Set<Text>()
  for deed in Deed.all {
    for neighbor in Neighbor.all {
      for depth in Depth.all {
        hope = hope_of(Plan { neighbor, vow: Vow { deed }, depth, made: 0 })
        expect hope.name.starts_with(neighbor.called) and hope.making.starts_with(neighbor.called)
        expect hope.upset.contains(neighbor.called)
        names.add(hope.name)
      }
    }
  }

  expect names.size == 72
}
