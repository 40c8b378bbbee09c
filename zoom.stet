// Searches continuous settings under noisy rewards, by growing a tree of ever smaller boxes.

pub module

import ./region
import ./scoring
import ./tally
import ./tree

pub type Range = region.Range
pub type Span = region.Span
pub type Region = region.Region
pub type Tally = tally.Tally
pub type Options = scoring.Options
pub type InvalidOption = scoring.InvalidOption
pub type Node = tree.Node
