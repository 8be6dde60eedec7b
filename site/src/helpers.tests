import ./roll { Roll }

pub fn rolled(text: Str) -> Roll { Roll.parse(text) else panic("that isn't a roll") }
