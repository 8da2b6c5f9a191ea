import ../share/layouts { Slot }
import ../share/texts { Label }
import ./bare_state { five_in_slots, GridNumber, max_grids, stamp, Step, take_step }
import ./ledger

// Grid 1's short list, after these grids have each been taken out or put back.
fn short_list_after(shifts: [GridNumber]) -> List<Int> {
  var db = five_in_slots()
  for number in shifts { take_step(edit db, :shift(number)) }
  short_list(db, 1, ledger.next_line(db)).grids
}

test "a grid is listed if it was out at either end of the outing, within it or all through it" {
  expect short_list_after([2, 3, 1, 2, 4, 4, 5, 1, 3]) == [2, 3, 4, 5]
}

test "a grid isn't listed if it went back just before the outing, or came out just after" {
  expect short_list_after([2, 2, 1, 1, 3]) == []
}

test "only the last outing counts, if the suspect is back in a slot" {
  expect short_list_after([1, 2, 2, 1, 1, 3, 3, 1]) == [3]
  expect short_list_after([1, 2, 1, 2, 3, 3, 1, 4, 1]) == [4]
}

test "if it's still out, the outing before counts too, but not the time between or any earlier" {
  expect short_list_after([1, 2, 2, 1, 1, 4]) == [2, 4]
  expect short_list_after([1, 2, 1, 2, 3, 3, 1, 4]) == [2, 4]
  expect short_list_after([1, 2, 1, 2, 1, 3, 1, 3, 1]) == [3]
  expect short_list_after([5, 1, 2, 1, 2, 1, 2]) == [2, 5]
}

test "a grid that has never been put away has no outing before" {
  var db = five_in_slots()
  take_step(edit db, :shift(2))
  take_step(edit db, :register)
  line = ledger.next_line(db)
  expect short_list(db, 6, line).grids == [2]
  expect short_list(db, 2, line).covers_two_outings
  expect not short_list(db, each(1, 6), line).covers_two_outings
}

test "a grid that's thrown away is listed for the outing that it shared, and for no later one" {
  var db = five_in_slots()
  for step in [Step.shift(2), :shift(3), :throw_away(3), :shift(1), :throw_away(2), :shift(1)] {
    take_step(edit db, step)
  }

  expect short_list(db, 1, ledger.next_line(db)).grids == [2]
  for number in [1, 4, 4, 1] { take_step(edit db, :shift(number)) }
  expect short_list(db, 1, ledger.next_line(db)).grids == [4]
  expect short_list(db, 2, ledger.next_line(db)).grids == [1, 3]
  expect short_list(db, 3, ledger.next_line(db)).grids == [2]
}

test "a grid that was out twice is listed once" {
  expect short_list_after([1, 3, 3, 2, 3, 3, 1]) == [2, 3]
}

test "a grid that's registered during an outing was out at the time, and so was the other" {
  var db = five_in_slots()
  take_step(edit db, :shift(1))
  newcomer = ledger.register(edit db, stamp("bo"), Label { specimen: "Skin" })
  ledger.put_back(edit db, stamp("bo"), newcomer, Slot { box: "A", number: 6 })
  expect short_list(db, 1, ledger.next_line(db)).grids == [6]
  expect short_list(db, 6, ledger.next_line(db)).grids == [1]
}

// The model knows nothing of lines. It watches the bench, and notes who each grid meets there.
test "the short list is what an onlooker would have noted, and later moves don't change it" (
  steps: List<Step>,
  later: List<Step>,
) {
  var db = five_in_slots(), count = 5, is_out = [false; 9], met = List.filled(9, Set<Int>())
  var met_before = copy met, gone = Set<Int>()
  for step in steps {
    take_step(edit db, step)
    if step is :register and count == max_grids { continue }
    if step is :register { count += 1 }
    number = match step {
      :register => count
      :shift(grid) | :shift_to(grid, _) if grid <= count and not gone.has(grid) => grid
      :throw_away(grid) if is_out[grid] => grid
      else => continue
    }

    if step is :throw_away(_) { gone.add(number) }
    is_out[number] = not is_out[number]
    if not is_out[number] { continue }
    met_before[number] = replace(edit met[number], Set())
    for other in 1..=count {
      if other == number or not is_out[other] { continue }
      met[number].add(other)
      met[other].add(number)
    }
  }

  line = ledger.next_line(db)
  for step in later { take_step(edit db, step) }
  for suspect in 1..=count {
    expect short_list(db, suspect, line).grids == [1, 2, 3, 4, 5, 6, 7, 8].filter(
      it => met[suspect].has(it) or (is_out[suspect] and met_before[suspect].has(it))
    )
  }
}
