// Why one statement of a plan is refused.
pub data Mistake { reason: Text }
