// A round is the delivery of one issue of the newsletter.
import time

pub type Title = Text
  where not it.is_blank() and it.char_count() <= 60, "Name the issue, in up to 60 characters."

pub data Issue { title: Title, due: time.Date }
