// A request that can't be carried out as it stands. The message is for the person who made it.
pub data Refusal { message: Text }

pub fn refusal(message: Str) -> Refusal { Refusal { message } }
