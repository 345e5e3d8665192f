// How a verdict is judged, and the ways in which a script's scenario can go wrong.

import ../../linearisable { Verdict }

pub data WrongVerdict { name: Text }
pub data TooSlow { name: Text }
pub data TooLarge { name: Text }

// Whether it finds the history failing at this size, or legal if there's no size.
pub fn is_expected(verdict: Verdict, failure: Size?) -> Bool {
  match verdict {
    :legal(_) => failure is none
    :illegal(prefix) => failure == prefix.size
    :undecided(_) => false
  }
}
