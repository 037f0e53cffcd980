// A cap limits what one party bears of some categories of cost, at each call or over the voyage.
import json { Json }
import ./money { Usd }
import ./terms { Category }

pub type Party = owner | charterer
pub type Per = call | voyage
pub type Limit = Usd where 0 <= it <= 999_999_999_999.99
pub type Categories = List<Category> where not it.is_empty(), "can't be empty"

pub data Cap { party: Party, categories: Categories, per: Per, limit_usd: Limit }
pub Cap is Json { is_saved = true }

pub type Caps = List<Cap> where has_no_repeat(it), "can't have a category twice"

fn has_no_repeat(caps: [Cap]) -> Bool {
  claim if result { are_apart(caps) }

  var seen = Set<Category>()
  for at, cap in caps {
    invariant are_apart(caps[..at])
    invariant every earlier in caps[..at] {
      every category in earlier.categories { seen.has(category) }
    }

    named = Set.of(cap.categories)
    if named.size < cap.categories.size or seen.has_any(named) { return false }
    seen.add_all(named)
  }

  true
}

spec fn are_apart(caps: [Cap]) -> Bool {
  every later in 0..caps.size {
    every first in 0..later {
      every category in caps[later].categories { not caps[first].categories.has(category) }
    }
  }
}
