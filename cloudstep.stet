// Moves water among vapor, droplets, ice, rain and snow in every cell of a weather model, without
// creating or losing any.

pub module

import ./water

pub type Form = water.Form
pub type Water = water.Water
pub type Process = water.Process
pub type Account = water.Account

// A unit of water is a microgram in a kilogram of moist air, so this many make 1 g/kg.
pub const gram_per_kg = water.gram_per_kg
