import ./names { Name }

pub type Kind = application | existing

// A row of the applications or of the existing names.
pub data Entry { name: Name, owner: Text, kind: Kind, line: Size }
