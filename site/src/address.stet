// How both kinds of link are written in the page's address.
import browser
import router

// A link is to a whole game or to one shot, and its kind's name goes before its code, as in
// "?shot=bakery_row.left.44.58.5".
pub type LinkKind = game | shot

pub fn for_link(kind: LinkKind, code: Str) -> Text {
  "{window.location.origin}{window.location.pathname}?{kind.name}={code}"
}

// The code of the link of that kind that the page was opened with.
pub fn code_of(kind: LinkKind) -> Text? { router.query(kind.name) }

// Without this, a reload would open the link again.
pub fn clear_links() { router.replace("./") }
