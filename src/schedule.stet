// The operator's file, which says how the trading session starts. README.md describes it.
import json { Json }
import ./airport { Airport }
import ./slot { Name, Slot }

pub data Schedule is Json { slots: Map<Name, Slot> }

pub fn Schedule.to_airport(self) -> Airport { Airport(@slots) }
