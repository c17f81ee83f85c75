// Recognizes the value of gift cards that's expected never to be redeemed (breakage) as revenue, in
// step with actual redemptions.

pub module

must be proved
must not panic

import ./pool
import ./refusal
import ./terms

pub type Money = terms.Money
pub type Amount = terms.Amount
pub type Rate = terms.Rate
pub type Terms = terms.Terms
pub type Pool = pool.Pool
pub type Entry = pool.Entry
pub type EntryKind = pool.EntryKind
pub type Refusal = refusal.Refusal
