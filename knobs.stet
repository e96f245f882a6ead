// Tunes many numeric settings at once from pairs of noisy trials, by simultaneous perturbation.

pub module

import ./src/ledger
import ./src/setting
import ./src/values

pub type Setting = setting.Setting
pub type Range = setting.Range
pub type Scale = setting.Scale
pub type Value = setting.Value
pub type BadSetting = setting.BadSetting
pub type Flaw = setting.Flaw
pub type Values = values.Values
pub type Entry = values.Entry
pub type LookupError = values.LookupError
pub type Side = ledger.Side
pub type ReportError = ledger.ReportError
