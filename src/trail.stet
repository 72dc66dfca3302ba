import ./rule_table { Table }

// A finished migration whose table has nothing needless.
pub data Shortened { table: Table }
