<style>
svg { font: 13px Helvetica, Arial, "Liberation Sans", sans-serif; fill: #22262b }
polyline { fill: none; stroke: #22262b; stroke-linejoin: round; stroke-linecap: round }
.paper { fill: #fffdf7 }
.frame { fill: none; stroke: #22262b; stroke-width: 1.2 }
.parcel { fill: #eef1dc }
.boundary, .detail-first, .detail-last { stroke-width: 2 }
.corner { fill: #fffdf7; stroke: #22262b; stroke-width: 1.2 }
.gap, .detail-gap { stroke: #c4261d; stroke-width: 2; stroke-dasharray: 6 5 }
.gap-ring, .detail-rim { fill: none; stroke: #c4261d; stroke-width: 1.8 }
.label { text-anchor: middle }
.beginning-tag { font-size: 12px; font-weight: bold; text-anchor: middle }
.thin, .leader, .true-north { fill: none; stroke: #667; stroke-width: 0.8 }
.north-arrow, .north-arrow-light { stroke: #22262b; stroke-linejoin: round }
.north-arrow-light { fill: #fffdf7 }
.north-letter { font: bold 17px Georgia, "Liberation Serif", serif; text-anchor: middle; stroke: #fffdf7; stroke-width: 4; paint-order: stroke }
.caption { font-size: 11px; text-anchor: middle; fill: #667 }
.scale-bar { stroke-width: 1.6 }
.title { font: bold 19px Georgia, "Liberation Serif", serif }
.heading { font-size: 10px; font-weight: bold; letter-spacing: 1.2px; fill: #667 }
.warning { fill: #c4261d }
</style>
