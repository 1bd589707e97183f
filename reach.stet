// Works out which stretches of a network lie within a travel budget, and which source is nearest.

pub module

import ./src/input

pub type Network = input.Network
pub type Edge = input.Edge
pub type Place = input.Place
pub type Source = input.Source
pub type Problem = input.Problem
