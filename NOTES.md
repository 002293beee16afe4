# Notes

## Open questions about the spec
- **What does a pointer look like?** The spec doesn't say. Here it's little-endian, has 8 or 4 bytes
  (one size for the image), and may start at any byte. Big-endian images aren't handled.
- **How are the locations given?** Here they're a text file of offsets into the image.

## Rules that must always hold
1. Every pointer that I list is adjusted exactly once, by the distance that the image moves.
2. No other byte of my image changes, and no byte of a page that I didn't ask for.
3. Moving pages one at a time, in any order, gives the same image as moving them together, even
   where a pointer crosses from one page into the next.
4. A pattern is used only where it saves bytes, counting the bytes that define it.
5. A damaged table or an impossible list of pointers is refused, and my files stay as they were.

## Other rules
