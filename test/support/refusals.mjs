// Ways for a browser to hold back its sound. Each runs in the page before it loads.

export function refuseFirstResume() {
  const { resume } = AudioContext.prototype
  AudioContext.prototype.resume = async () => {
    AudioContext.prototype.resume = resume
    throw new DOMException("Failed to start the audio device", "InvalidStateError")
  }
}

export function refuseFirstContext() {
  const real = AudioContext
  window.AudioContext = function () {
    window.AudioContext = real
    throw new DOMException("There's no audio device", "NotSupportedError")
  }
}

// A browser that blocks sound gives no error. It leaves the request unanswered.
export function ignoreFirstResume() {
  const { resume } = AudioContext.prototype
  AudioContext.prototype.resume = function () {
    AudioContext.prototype.resume = resume
    this.suspend()
    return new Promise(() => {})
  }
}
