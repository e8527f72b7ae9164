// Walks the visible text, and offers each word or part its repairs.

part of word_list

// A repair for a span of the visible text. It becomes a Suggestion once it has the span's offsets
// in the text as it was given.
pub data Offer { span: Span, repair: Text }

fn WordList.offers(self, visible: Str) -> List<Offer> {
  // Every offer is a fair one, and each fair one is made once.
  claim has_no_repeats(result)
  claim every offer in result { vocabulary(self).is_fair(offer, visible) }
  claim every offer: Offer {
    if vocabulary(self).is_fair(offer, visible) { result.has(offer) }
  }

  var offers = List<Offer>()
  spans = words.find(@keyboard, visible)
  for done, span in spans {
    // The offers so far are for earlier words, so this word's can't repeat one.
    invariant every offer in offers { done > 0 and offer.span.start < spans[done - 1].end }
    invariant every offer: Offer {
      if spans[..done].any(word => vocabulary(self).is_fair_for(offer, visible, word)) {
        offers.has(offer)
      }
    }

    @add_offers_for(edit offers, visible, span)
  }

  offers
}

// Adds the offers for one word of the text, or else for its parts.
fn WordList.add_offers_for(self, edit offers: List<Offer>, visible: Str, span: Span) {
  require span.fits(visible)
  proved require has_no_repeats(offers)
  proved require every offer in offers { offer.span.start < span.start }

  spec known = vocabulary(self)

  claim has_no_repeats(offers)
  claim every offer in offers {
    (old offers).has(offer) or known.is_fair_for(offer, visible, span)
  }

  claim every offer: Offer {
    if (old offers).has(offer) or known.is_fair_for(offer, visible, span) { offers.has(offer) }
  }

  word = words.normalize(@keyboard, span.of(visible))
  repairs = @repairs_of_word(word)

  // A word that has a repair is never cut.
  prove if not repairs.is_empty() {
    known.is_repair_of_word(repairs[0], word) and not known.may_cut(word)
  }

  if not repairs.is_empty() { return offer_each(edit offers, span, repairs) }

  parts = words.parts(@keyboard, visible, span)
  if parts.is_empty() or @is_listed_or_built(word) { return }
  prove known.may_cut(word)

  // The word has no repair, so each fair offer is for one of its parts.
  prove every offer: Offer {
    if known.is_fair_for(offer, visible, span) { parts.has(offer.span) }
  }

  for done, part in parts {
    invariant has_no_repeats(offers)
    invariant every offer in offers {
      offer.span.start < if done == 0 { span.start } else { parts[done - 1].end }
    }

    invariant every offer in offers {
      (old offers).has(offer) or known.is_fair_for(offer, visible, span)
    }

    invariant every offer in old offers { offers.has(offer) }
    invariant every offer: Offer {
      if parts[..done].has(offer.span) and known.is_fair_for(offer, visible, span) {
        offers.has(offer)
      }
    }

    part_as_read = words.normalize(@keyboard, part.of(visible))
    prove every offer: Offer {
      if offer.span == part {
        known.is_fair_for(offer, visible, span)
          == known.is_repair_of_word(offer.repair, part_as_read)
      }
    }

    offer_each(edit offers, part, @repairs_of_word(part_as_read))
  }
}

fn offer_each(edit offers: List<Offer>, span: Span, take repairs: List<Text>) {
  proved require has_no_repeats(offers) and has_no_repeats(repairs)
  proved require every offer in offers { offer.span.start < span.start }

  claim has_no_repeats(offers)
  claim every offer: Offer {
    offers.has(offer)
      == ((old offers).has(offer) or offer.span == span and (old repairs).has(offer.repair))
  }

  for done, repair in take repairs {
    invariant offers == old offers + (old repairs)[..done].map(it => Offer { span, repair: it })

    offers.push(Offer { span, repair })
  }
}
