// What a collection did.
import ./word

// Bytes include the objects' headers.
pub data Amount { objects: Size, bytes: Size }

pub Amount is Shown {
  fn text(self) -> Text { "{@objects.with_noun("object", "objects")} ({@bytes} bytes)" }
}

internal fn Amount.of_words(objects: Size, words: Size) -> Amount {
  Amount { objects, bytes: words * word.bytes }
}

pub data Report {
  kept: Amount,
  freed: Amount,
  // The part of `freed` that was still reachable, which plain tracing would have kept.
  extra: Amount,
  // The links that this collection cut, in roots and in the objects that it kept.
  poisoned_links: Size,
}

pub Report is Shown {
  fn text(self) -> Text {
    links = @poisoned_links.with_noun("link", "links")
    "kept {@kept}, freed {@freed}, which is {@extra} more than plain tracing, and poisoned {links}"
  }
}
