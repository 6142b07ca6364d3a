// The two levels that a block is watered between, in percent of all that its root zone holds.
import ./units { Percent }

// Watering begins under one level, and stops at the other.
pub data Levels { begin: Percent, fill: Percent } where begin <= fill
