// How to reach each of the game's screens from nothing saved.
export const screens = {
  async "the tray"(phone) {
    await phone.visit("/")
    await phone.type("bea")
  },

  // The next house is lit too, so it has a Next house in the same place.
  async "the celebration"(phone) {
    await phone.visit("/?house=2")
    await phone.type("pan")
    await phone.visit("/?house=1")
    await phone.type("beat")
  },

  async "a lit house's tray"(phone) {
    await phone.visit("/")
    await phone.type("beat ")
  },

  async "Houses"(phone) {
    for (const house of [500, 13]) {
      await phone.visit(`/?house=${house}`)
      await phone.type("q")
    }

    await phone.tap("Houses")
  },

  async "How to play"(phone) {
    await phone.visit("/")
    await phone.tap("How to play")
  },

  async "the warning that nothing can be saved"(phone) {
    await phone.blockStorage()
    await phone.visit("/")
    await phone.tap("B")
  },
}
