// Draws winners for limited places from weighted entries, and keeps the rest in a waiting order.

pub module

import ./inputs

pub type Entry = inputs.Entry
pub type Weight = inputs.Weight
pub type DrawError = inputs.DrawError
