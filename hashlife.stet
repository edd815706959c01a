// Advances two-state cell patterns on an unbounded plane, by the Hashlife method.

pub module

import ./rule

pub type Rule = rule.Rule
pub type RuleError = rule.RuleError
