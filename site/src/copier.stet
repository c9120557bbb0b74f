// The clipboard is behind a port so that a test can have it refuse.
import browser

pub port Copier {
  write(text: Str) within forever -> copied | refused
}

pub data ClipboardCopier {}

pub ClipboardCopier is Copier {
  fn write(self, text: Str) -> Copier.write {
    if await Clipboard.write(text) { :copied } else { :refused }
  }
}
