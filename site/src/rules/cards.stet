// The task cards, and the parts of the product that they name.
import json { Json }
import ./people { PersonId }

pub type PartId = distinct Int
pub type CardId = distinct Int

pub data Part is Json { key id: PartId, name: Text }

pub table Stage | title: Str {
  ready         | "Ready"
  building      | "Building"
  review        | "Review"
  done          | "Done"
}

pub data Card {
  key id: CardId,
  title: Text,
  parts: List<PartId> = [],
  stage: Stage = :ready,
  // People who count as builders because they were ticked. builders.stet has the rules for both
  // of these lists.
  ticked_builders: List<PersonId> = [],
  // People in its confirmed pairs, whose ticks only count if those pairs are taken back.
  deferred_ticks: List<PersonId> = [],
  // Who's reserved to review it, though that may be void (reservations.stet).
  reserved_reviewer: PersonId? = none,
  // A card that's taken off the board is kept, since people still know what it taught them.
  is_removed: Bool = false,
}

// Saved boards and downloaded files have the names that these fields began with.
pub Card is Json {
  ticked_builders as "other_builders"
  deferred_ticks as "named_builders"
  reserved_reviewer as "asked_reviewer"
}

pub fn Card.is_in(self, stage: Stage) -> Bool { @stage == stage and not @is_removed }

// Whether pairs may be put on it.
pub fn Card.is_open(self) -> Bool { @is_in(:ready) or @is_in(:building) }
