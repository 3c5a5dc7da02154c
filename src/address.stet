// The record that an address is read into.

// What a part of an address is. A template writes one as its name in braces, as in {postal_code}.
pub type Field =
  | recipient
  | care_of
  | organization
  | building
  | street
  | house_number
  | apartment
  | po_box
  | district
  | city
  | region
  | postal_code
  | unclassified
