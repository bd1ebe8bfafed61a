// Tests whether the reasons that a decision function gives really account for its decisions.

pub module

import ./cases
import ./fields

pub type Value = fields.Value
pub type Field = fields.Field
pub type SetupError = fields.SetupError
pub type Space = cases.Space
pub type Case = cases.Case
