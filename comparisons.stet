// Compares the time with fixed moments. Each span has exactly the times that give the same answer.

import ./span { Reading, Span }

pub fn has_reached(now: Moment, moment: Moment) -> Reading<Bool> {
  claim result.answer == (now >= moment)
  claim every time: Moment { result.span.has(time) == ((time >= moment) == result.answer) }

  if now >= moment {
    Reading { answer: true, span: Span { first: moment } }
  } else {
    Reading { answer: false, span: Span { last: moment - 1us } }
  }
}

pub fn is_after(now: Moment, moment: Moment) -> Reading<Bool> {
  claim result.answer == (now > moment)
  claim every time: Moment { result.span.has(time) == ((time > moment) == result.answer) }

  if now > moment {
    Reading { answer: true, span: Span { first: moment + 1us } }
  } else {
    Reading { answer: false, span: Span { last: moment } }
  }
}
