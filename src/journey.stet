// All that's kept from one sitting to the next, and the bytes that it's saved as.
import bytes { Bytes }
import crc
import ./game { Game }
import ./levels { Level }
import ./progress { Progress, Worth }
import ./ring { Span }

// These rules hold whatever the word list is, so a file that breaks one is damaged.
pub data Journey { progress: Progress, level: Level, game: Game, worth: Worth, hint: Span? }
  where level <= progress.highest_open()
    and game.dealt.size > 0
    and (if hint is some(span) { span.fits(game.ants.size) and worth <= 2 } else { true })
    and (game.ants.size > 0
      or (level < progress.highest_open() and progress.standing(level).best >= worth))

pub Journey is Bytes { is_saved = true }

// A checksum comes first, since a damaged byte could otherwise pass for another ring or score.
pub fn encode(journey: Journey) -> List<u8> {
  body = bytes.encode(journey)
  concat([crc.crc32(0, body).be_bytes(), body])
}

// Returns none if the bytes are damaged.
pub fn decode(saved: [u8]) -> Journey? {
  checksum = try saved.be32(0)
  if checksum != crc.crc32(0, saved[4..]) { return none }
  bytes.try_decode<Journey>(saved[4..])
}

pub proof fn reads_back(journey: Journey) { claim decode(encode(journey)) == journey }
