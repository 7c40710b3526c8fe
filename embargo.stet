// Decides when stories go live or come down across a publisher's titles.

pub module
