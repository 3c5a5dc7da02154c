// Countries that have a name but no template.

import ./template { Template }

// A country whose addresses are printed as they were pasted. Its fields are like a template's.
pub data NameOnlyCountry { code: Text, name: Text, aliases: List<Text> = [] }

// With no lines, a template gives each part a line of its own, and shortens or gives up nothing.
pub fn NameOnlyCountry.as_template(self) -> Template {
  Template { code: @code, name: @name, aliases: @aliases, lines: [] }
}
