// Tells the illustrator that something didn't go as they asked, for long enough to read why.
import widgets/toasts

pub fn warn(sentence: Str) { toasts.show(sentence, kind: :warning, duration: 10s) }
