// A stretch of some text, in bytes.
pub data Span { start: Size, end: Size } where start <= end

pub fn Span.text_in(self, text: Str) -> Str { text[@start..@end] }

pub fn Span.shifted(self, by: Size) -> Span { Span { start: @start + by, end: @end + by } }

// A cursor that sits at either end counts as touching.
pub fn Span.touches(self, position: Int) -> Bool { @start <= position <= @end }
