// What a coach's page remembers of the requests to join, so that nobody gets in unseen. A newcomer
// is someone who has asked since she opened the page, so she may not have seen their row.
import ../../src/access { Teammate }

// A request is someone's row while they're waiting. Whole rows are compared, and not their `id`s,
// since someone who withdraws and asks again keeps their `id` and gets a new `request_id`.
pub type Request = Teammate

// The two lists answer different questions: whether she may have missed a request, and whether its
// row may have slid under her pointer. "Let all in" stops for the first, and a row's own "Let in"
// only for both.
pub type RequestsSeen {
  at_opening: List<Request>,

  // The rows as they'd be if only she took any away. So one that's withdrawn, or that another coach
  // deals with, stays here, and the rows below it are then out of place.
  expected_rows: List<Request> = [],
}

pub fn RequestsSeen.new(waiting: [Request]) -> RequestsSeen { RequestsSeen { at_opening: waiting } }

pub fn RequestsSeen.newcomers(self, requests: [Request]) -> List<Request> {
  without(requests, @at_opening)
}

pub fn RequestsSeen.has_moved(self, request: Request, waiting: [Request]) -> Bool {
  @expected_rows.find(request) != waiting.find(request)
}

pub fn RequestsSeen.add_new_rows(edit self, waiting: [Request]) {
  @expected_rows += without(waiting, @expected_rows)
}

// For those that she has let in or turned down herself.
pub fn RequestsSeen.remove_rows(edit self, decided: [Request]) {
  @expected_rows = without(@expected_rows, decided)
}

fn without(requests: [Request], unwanted: [Request]) -> List<Request> {
  left_out = Set.of(unwanted)
  requests.filter(request => not left_out.has(request))
}
