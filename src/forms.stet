// What a run saves: the converter's text, or a machine file with its color sheet.
pub type Form = text | dst
