// What an entry asks of the registry.

// An entry without its value, which has no say in the order.
pub data Request { key: Text, phase: Int }
