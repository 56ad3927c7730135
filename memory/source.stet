// Where a stream's next page comes from. Whoever gives one gives its oldest.
pub type Source = own | free | taken_from(Size)
