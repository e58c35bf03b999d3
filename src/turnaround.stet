// The rounding and rest rules, in whole minutes. Every time counts from the midnight that begins
// the shooting day, so 01:30 the next morning is 1,530.

// A length of time. The upper limit, some 1,900 years, only keeps the sums from overflowing.
pub type Minutes = Int where 0 <= it <= 1_000_000_000

// A grace of 15 minutes or more would reach the next quarter hour.
pub type Grace = Int where 0 <= it < 15

// How long before the general call a department comes in.
pub type Precall = Int where 0 <= it <= 12 * 60 and it % 15 == 0

// A minute of the shooting day or the day after it.
pub type OutTime = Int where 0 <= it < 48 * 60

// What a crew member works under. `allowance` is the time for returning gear on a walking wrap.
pub data Terms { rest: Minutes, allowance: Minutes, grace: Grace, precall: Precall = 0 }

// An out time, as the assistant director enters it.
pub data Wrap { out: OutTime, is_walking: Bool = false }

const quarter_hour = 15

// When the person is really free to leave, before any rounding.
pub spec fn released_at(terms: Terms, wrap: Wrap) -> Int {
  if wrap.is_walking { wrap.out + terms.allowance } else { wrap.out }
}

pub fn effective_out(terms: Terms, wrap: Wrap) -> Int {
  // Only one quarter hour is both no more than the grace before the release, and the first such.
  claim result % 15 == 0
  claim result - 15 < released_at(terms, wrap) - terms.grace <= result

  released = release_time(terms, wrap)
  minutes_past = released % quarter_hour
  if minutes_past <= terms.grace {
    released - minutes_past
  } else {
    released.round_up(quarter_hour)
  }
}

// A legal call is on a quarter hour, after a full rest, and not before the person has left.
pub spec fn is_legal_call(terms: Terms, wrap: Wrap, call: Int) -> Bool {
  call % 15 == 0
    and call >= effective_out(terms, wrap) + terms.rest
    and call >= released_at(terms, wrap)
}

pub fn earliest_call(terms: Terms, wrap: Wrap) -> Int {
  claim is_legal_call(terms, wrap, result)
  claim every earlier: Int {
    if earlier < result { not is_legal_call(terms, wrap, earlier) }
  }

  // Whatever the rounding does, nobody loses more of their real rest than the grace minutes, waits
  // half an hour beyond it, or is called before their out time.
  claim terms.rest - terms.grace <= result - released_at(terms, wrap) < terms.rest + 30
  claim result >= wrap.out

  // Grace rounds down, so a rest that's shorter than the grace could end before the person leaves.
  rested = effective_out(terms, wrap) + terms.rest
  max(rested, release_time(terms, wrap)).round_up(quarter_hour)
}

// A Size is never negative, which makes it cheaper to round.
fn release_time(terms: Terms, wrap: Wrap) -> Size {
  wrap.out + (if wrap.is_walking { terms.allowance } else { 0 })
}

// Neither staying later nor walking gear back can earn an earlier call.
pub proof fn later_out_never_calls_earlier(terms: Terms, sooner: Wrap, later: Wrap) {
  require sooner.out <= later.out
  require later.is_walking or not sooner.is_walking

  claim earliest_call(terms, sooner) <= earliest_call(terms, later)
}

// A rest of their own can't cost someone any of their department's, or move their out time.
pub proof fn longer_rest_never_calls_earlier(terms: Terms, wrap: Wrap, rest: Minutes) {
  require rest >= terms.rest

  claim effective_out(Terms { ..terms, rest }, wrap) == effective_out(terms, wrap)
  claim earliest_call(Terms { ..terms, rest }, wrap) >= earliest_call(terms, wrap)
}

pub proof fn precall_never_moves_a_call(terms: Terms, wrap: Wrap, precall: Precall) {
  claim effective_out(Terms { ..terms, precall }, wrap) == effective_out(terms, wrap)
  claim earliest_call(Terms { ..terms, precall }, wrap) == earliest_call(terms, wrap)
}
