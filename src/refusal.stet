// Why a command can't be carried out: a mistake in a file, or a margin or a delay that doesn't suit
// a graph. The reason is for the user to read.
pub data Refusal { reason: Text }
