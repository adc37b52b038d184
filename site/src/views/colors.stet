// The class that sets a person's color. style.css has six, which then repeat.
pub fn color_of(person: Size) -> HtmlName { "person-{person % 6}" }
