// The rows that the server saves.
import ../share/layouts { BoxKind }
import ../share/texts { Detail, Title }

pub data GridBox { kind: BoxKind, name: Title, location: Detail }
