// Why the audit needn't look for each block that should be on board: it can count them instead.
part of ledger

// Where each block on board is in the accounts, as an observation's number and the block's own.
spec fn places_aboard(accounts: [Account]) -> [(Int, Int)] {
  claim result.size == count_aboard(accounts)
  claim every place in result {
    0 <= place.0 < accounts.size
      and 0 <= place.1 < accounts[place.0].blocks.size
      and accounts[place.0].blocks[place.1].is_aboard
  }

  claim every number, account in accounts {
    every index, state in account.blocks {
      if state.is_aboard { result.has((number, index)) }
    }
  }

  claim result.all_distinct(place => place)

  last = accounts.last() else return []
  number = accounts.size - 1
  places_aboard(accounts[..number]) + places_in_account(number, last.blocks)
}

spec fn places_in_account(number: Int, blocks: [State]) -> [(Int, Int)] {
  claim result.size == blocks.count(state => state.is_aboard)
  claim every place in result {
    place.0 == number and 0 <= place.1 < blocks.size and blocks[place.1].is_aboard
  }

  claim every index, state in blocks {
    if state.is_aboard { result.has((number, index)) }
  }

  claim result.all_distinct(place => place)

  last = blocks.last() else return []
  index = blocks.size - 1
  earlier = places_in_account(number, blocks[..index])
  if last.is_aboard { earlier + [(number, index)] } else { earlier }
}

spec fn place_of(block: Block) -> (Int, Int) { (Int(block.observation), Int(block.index)) }

// A list of different blocks that are all on board leaves none out just when it's long enough.
proof fn counting_is_enough(ledger: Ledger, contents: [Block]) {
  claim ledger.agrees_with(contents)
    == (contents.all_distinct(block => block)
      and every block in contents { ledger.is_aboard(block) }
      and contents.size == count_aboard(ledger.accounts))

  places = places_aboard(ledger.accounts)
  if contents.all_distinct(block => block) and every block in contents { ledger.is_aboard(block) } {
    pigeonhole(contents, block => place_of(block), places)
    if ledger.agrees_with(contents) {
      pigeonhole(places, place => place, contents.map(block => place_of(block)))
    }
  }
}
