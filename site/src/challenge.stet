// A challenge is a voyage that's sent to a friend in a link. This writes, copies and reads one.
import browser
import router
import ./rules/packing { Signed, pack, unpack }
import ./rules/sea { Sea }

// A friend's voyage that the address holds.
pub type Challenge = offered(Signed) | unreadable

// The sea is also named outside the voyage, so that a link that's damaged still leads to it.
pub fn challenge_address(signed: Signed) -> Href {
  "/?sea={signed.recording.sea.seed}&challenge={pack(signed)}"
}

pub fn challenge_link(signed: Signed) -> Text { "{window.origin}{challenge_address(signed)}" }

// `sea` is the one that the address names.
pub fn challenge_in_address(sea: Sea) -> Challenge? {
  packed = try router.query("challenge")
  if unpack(packed) is some(friend) and friend.recording.sea == sea { return :offered(friend) }
  :unreadable
}

// The clipboard is behind a port, since a test's browser never refuses to copy.
pub port Sharing {
  copy_link(link: Str) within forever -> copied | refused
}

pub data BrowserSharing {}

pub BrowserSharing is Sharing {
  fn copy_link(self, link: Str) -> Sharing.copy_link {
    if await Clipboard.write(link) { :copied } else { :refused }
  }
}
