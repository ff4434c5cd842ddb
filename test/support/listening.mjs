// Records what reaches the browser's speakers, and measures it.
import { until } from "./chromium.mjs"

// The other tests use 48,000, so a synthesizer that took that for granted is out of tune here.
const rate = 44_100

// Runs in the page, and records whatever is sent to the speakers. The recorder loads no script, so
// the page's content policy stays in force, and its long queue loses nothing on a busy machine.
export function tapSpeakers() {
  window.tape = [[], []]
  window.contexts = []

  async function record(track) {
    const { readable } = new MediaStreamTrackProcessor({ track, maxBufferSize: 10_000 })
    for await (const block of readable) {
      const samples = new Float32Array(block.numberOfFrames)
      for (const planeIndex of [0, 1]) {
        block.copyTo(samples, { planeIndex })
        tape[planeIndex].push(...samples)
      }
      block.close()
    }
  }

  window.AudioContext = class extends AudioContext {
    #input = new GainNode(this)
    #recorder = new MediaStreamAudioDestinationNode(this)

    constructor(options) {
      super({ ...options, sampleRate: 44_100 })
      contexts.push(this)
      this.#input.connect(super.destination)
      this.#input.connect(this.#recorder)
      record(this.#recorder.stream.getAudioTracks()[0])
    }

    get destination() {
      return this.#input
    }
  }
}

// Runs in the page. Samples travel as base64, since as JSON they couldn't keep up with the music.
function takeSamples(count) {
  return tape[0].length >= count && tape.map(channel => {
    const bytes = new Uint8Array(Float32Array.from(channel.splice(0, count)).buffer)
    return btoa(Array.from(bytes, byte => String.fromCharCode(byte)).join(""))
  })
}

function decodeSamples(text) {
  return Array.from(new Float32Array(new Uint8Array(Buffer.from(text, "base64")).buffer))
}

// Listens to one half second after another until one passes the test. It gives that one, and also
// all the samples that it heard on the way.
export async function hear(tab, what, passes) {
  let all = []
  return until(what, async () => {
    const channels = await tab.run(takeSamples, rate / 2)
    if (!channels) return false
    const [left, right] = channels.map(decodeSamples)
    const samples = left.map((sample, index) => (sample + right[index]) / 2)
    all = all.concat(samples)
    return passes(samples) && { left, right, samples, all }
  })
}

const sum = numbers => numbers.reduce((total, number) => total + number, 0)

function pieces(samples, size, step = size) {
  const length = Math.floor((samples.length - size) / step) + 1
  return Array.from({ length }, (_, index) => samples.slice(index * step, index * step + size))
}

export function level(samples) {
  return Math.sqrt(sum(samples.map(sample => sample ** 2)) / samples.length)
}

// This leaves out the hall's echo.
export function secondsAtFullVoice(samples) {
  const levels = pieces(samples, rate / 10).map(level)
  return levels.filter(heard => heard > Math.max(...levels) / 3).length / 10
}

// The power at one frequency, by a Fourier sum under a Hann window.
function powerAt(samples, hertz) {
  let real = 0, imaginary = 0
  samples.forEach((sample, index) => {
    const weighted = sample * (1 - Math.cos(2 * Math.PI * index / samples.length)) / samples.length
    real += weighted * Math.cos(2 * Math.PI * hertz * index / rate)
    imaginary += weighted * Math.sin(2 * Math.PI * hertz * index / rate)
  })
  return real ** 2 + imaginary ** 2
}

// How strongly a note sounds, by its MIDI number.
export function strength(samples, pitch) {
  return Math.sqrt(powerAt(samples, 440 * 2 ** ((pitch - 69) / 12)))
}

// README.md's measure of a warning, which is the power from 4 to 6 kHz.
export function hiss(samples) {
  const band = Array.from({ length: 8 }, (_, step) => 4125 + 250 * step)
  return sum(pieces(samples, 256).flatMap(piece => band.map(hertz => powerAt(piece, hertz))))
}

// A knock rings at 830 Hz, which falls between the overtones of a chord of F. It measures about
// 0.06 there, and its echoes 0.015.
export function countKnocks(samples) {
  const rings = pieces(samples, rate / 20, rate / 100)
    .map(piece => Math.sqrt(powerAt(piece, 830)) > 0.03)
  return rings.filter((isRinging, index) => isRinging && !rings[index - 1]).length
}
