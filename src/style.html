<style>
text { font: 13px Helvetica, Arial, sans-serif; fill: #22272b }
.page { fill: #fff }
.headline { font-size: 26px; font-weight: bold }
.heading { font-size: 15px; font-weight: bold }
.lead { font-size: 15px }
.quiet { fill: #5c666e }
.small { font-size: 11px }
.strong { font-weight: bold }
.middle { text-anchor: middle }
.end { text-anchor: end }
.caution { fill: #8a5200 }
.paper { fill: #fbfcf7; stroke: #6f8a78 }
.minor { stroke: #e3ebe0 }
.major { stroke: #bfd0c1 }
line { color: #22272b }
.fit { stroke: currentColor; stroke-width: 2 }
.beyond { stroke: currentColor; stroke-width: 1.2; stroke-dasharray: 5 4 }
.steady { stroke: #7d8890; stroke-width: 1.6; stroke-dasharray: 0.1 5; stroke-linecap: round }
.running { stroke: #23708f; stroke-width: 1.5 }
.removed_healthy { stroke: #7d8890; stroke-width: 1.5 }
.track { fill: #e9edf0 }
.keep { fill: #6ba3b9 }
.replace { fill: #c8441b }
.target { stroke: #22272b }
circle { fill: currentColor; stroke: #fff }
.cause0 { color: #0b62a8 }
.cause1 { color: #e09a10 }
.cause2 { color: #7a4a2b }
.cause3 { color: #0a8f6b }
.cause4 { color: #b8609c }
.other { color: #5c666e }
</style>
