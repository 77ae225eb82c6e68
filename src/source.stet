// Places in the arranger's text.

// Both count from 1, and columns count characters.
pub data Place { line: Int, column: Int }
