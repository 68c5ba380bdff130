// Turns named field changes into safe word writes, for control blocks where reading or writing a
// neighboring field has consequences.

pub module

import ./layout
import ./masks

pub type Kind = masks.Kind
pub type Field = layout.Field
pub type Word = layout.Word
pub type Layout = layout.Layout
pub type LayoutError = layout.LayoutError
