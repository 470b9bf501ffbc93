import time

pub fn date(text: Str) -> time.Date { time.Date.read(text) else panic("that isn't a date") }
