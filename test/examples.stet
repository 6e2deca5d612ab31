// The files in examples/, for the tests and the scripts.

pub const example: [u8] = embed "../examples/ohio.json"
pub const example_list: [u8] = embed "../examples/list.csv"
