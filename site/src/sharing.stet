// The clipboard is behind a port, since a test's browser never refuses to copy.

pub port Sharing {
  copy_link(link: Str) within forever -> copied | refused
}

pub data BrowserSharing {}

pub BrowserSharing is Sharing {
  fn copy_link(self, link: Str) -> Sharing.copy_link {
    if await Clipboard.write(link) { :copied } else { :refused }
  }
}
