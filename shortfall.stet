// Divides a supply among claims that add up to more than there is.

pub module

must only panic explicitly

import ./fraction

pub type Ratio = fraction.Ratio

pub type Fraction = fraction.Fraction
