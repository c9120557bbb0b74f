// Shots on Bakery Row that the tests share.
import ./shot { Shot }

pub const left_swish = Shot { angle: 15, strength: 45, spin: -2 }
pub const right_swish = Shot { angle: 49, strength: 35, spin: 1 }

// Off the backboard. The one from the right touches the rim as well.
pub const left_bank = Shot { angle: 2, strength: 58, spin: -3 }
pub const right_bank = Shot { angle: 23, strength: 30, spin: 3 }

// Off the soda sign, and then the water tank.
pub const left_soda_tank = Shot { angle: 44, strength: 58, spin: 5 }
pub const right_soda_tank = Shot { angle: 44, strength: 60, spin: -3 }

pub const left_street = Shot { angle: 57, strength: 43, spin: 0 }
pub const left_pie = Shot { angle: 4, strength: 42, spin: 7 }
pub const right_pie = Shot { angle: 12, strength: 80, spin: -2 }
pub const right_street = Shot { angle: 28, strength: 39, spin: -5 }

// Off the chimney alone, which can't be done from the right.
pub const left_chimney = Shot { angle: 54, strength: 7, spin: 5 }

// Off the hotel's roof, which just one shot from the right repeats.
pub const left_hotel = Shot { angle: 99, strength: 2, spin: 8 }
pub const right_hotel = Shot { angle: 53, strength: 100, spin: 4 }

pub const left_theater = Shot { angle: 41, strength: 95, spin: -8 }

// This flies out of town, from either side.
pub const wild = Shot { angle: 110, strength: 100, spin: 0 }
