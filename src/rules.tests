import ./cue { Erasure }
import ./test_helpers/samples { light, light_record }

fn at_version(version: Version) -> RawSlot { :valid(light_record(0, version)) }
fn erased_at(version: Version) -> RawSlot { :erased(Erasure { page: 0, version }) }

test "recovery copies over an empty, damaged or older slot, and no other" {
  expect may_restore(:empty, 1) and may_restore(:damaged, 1) and may_restore(at_version(1), 2)
  expect not may_restore(at_version(2), 2) and not may_restore(at_version(3), 2)
}

test "recovery copies a cue over an erasure only if it was written after the erase" {
  expect may_restore(erased_at(2), 3)
  expect not may_restore(erased_at(2), 2) and not may_restore(erased_at(2), 1)
}

test "recovery copies an erasure over its own cue, and over nothing that came later" {
  expect may_restore_erasure(each(:empty, :damaged, at_version(1), at_version(2), erased_at(1)), 2)
  expect not may_restore_erasure(each(erased_at(2), at_version(3), erased_at(3)), 2)
}

test "an erased page's version carries on, up to the limit" {
  expect batch_for([light(0)], [erased_at(4)], :write) == [light_record(0, 5)]
  expect batch_for([light(0), light(1)], [erased_at(4), :damaged], :repair)
    == [light_record(0, 5), light_record(1, 1)]
  expect batch_for([light(0)], [erased_at(4)], :repair) fails :intact
  expect batch_for([light(0)], [erased_at(999_999_999)], :write) fails :full
}

test "a batch is in page order, and each record follows its own slot's version" {
  expect batch_for(
    [light(9), light(2), light(5)],
    [at_version(4), :empty, at_version(999_999_998)],
    :write,
  ) == [light_record(2, 1), light_record(5, 999_999_999), light_record(9, 5)]
}

test "a repair starts a damaged page again at 1, and no other" {
  expect batch_for([light(9), light(2), light(5)], [:damaged, at_version(4), :empty], :repair)
    == [light_record(2, 5), light_record(5, 1), light_record(9, 1)]
}

test "the earliest failure wins, wherever it is in the batch" {
  slots: List<RawSlot> = [at_version(999_999_999), :damaged, :empty, :empty]
  expect batch_for(
    [light(0), light(1), light(1), light(2, 256)],
    slots,
    each(Mode.all),
  ) fails :range
  expect batch_for([light(0), light(1), light(2), light(1)], slots, each(Mode.all)) fails :duplicate
  expect batch_for([light(0), light(1)], slots[..2], :write) fails :damaged
  expect batch_for([light(0), light(1)], slots[..2], :repair) fails :full
  expect batch_for([light(0)], slots[..1], :write) fails :full
  expect batch_for([light(0)], slots[..1], :repair) fails :intact
}

fn batch_of_new_pages(count: Size) -> Batch {
  batch_for(
    List.filled_by(count, at => light(9999 - at)),
    List.filled(count, RawSlot.empty),
    :write,
  )
}

test "a batch has 1 to 64 entries" {
  expect batch_of_new_pages(each(0, 65)) fails :range
  expect batch_of_new_pages(1).size == 1 and batch_of_new_pages(64).size == 64
}
