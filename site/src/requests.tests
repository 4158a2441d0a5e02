fn request(id: Text, request_id: Text) -> Request {
  Teammate { id, name: "Ann", standing: :waiting, email: "", request_id, is_me: false }
}

test "someone who withdraws and asks again is a newcomer" {
  (first, again) = (request("ann", "1"), request("ann", "2"))
  seen = RequestsSeen([first])
  expect seen.newcomers([first]) == [] and seen.newcomers([again]) == [again]
}

test "a row has only moved if one above it went without the coach's doing" {
  (ann, bea, is_her_doing) = (request("ann", "1"), request("bea", "2"), each(true, false))
  var seen = RequestsSeen([])
  seen.add_new_rows([ann, bea])
  expect not seen.has_moved(bea, [ann, bea])

  if is_her_doing { seen.remove_rows([ann]) }
  seen.add_new_rows([bea])
  expect seen.has_moved(bea, [bea]) == not is_her_doing
}
