// A machine that the page offers: a showpiece, the workshop's, or one from a link.
import ./design { Design }

pub data Bench {
  // This is what follows the # in the bench's address.
  key id: Text,
  title: Text,
  blurb: Text,
  start: Design,

  // A showpiece is already running when it's opened.
  is_showpiece: Bool = false,
}
