import ../format/rows { max_key_size }

pub type Problem =
  | disk_failed
  | disk_full
  | not_a_store
  | damaged(u32)
  | needs_newer_release
  | key_too_long
  | must_reopen

pub Problem is Shown {
  fn text(self) -> Text {
    match self {
      :disk_failed => "the disk failed"
      :disk_full => "the disk is full"
      :not_a_store => "the file isn't a store"
      :damaged(at) => "block {at} of the file is damaged"
      :needs_newer_release => "that needs a newer release of the app"
      :key_too_long => "a key can have at most {max_key_size} bytes"
      :must_reopen => "the file has changed since this store last saved it, so open it again"
    }
  }
}
