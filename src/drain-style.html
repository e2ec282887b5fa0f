<style>
.drain { fill: #d5b3f0; fill-opacity: 0.6; stroke: #6b2fa0; stroke-width: 1.5 }
.connection { stroke: #6b2fa0; stroke-width: 1.8 }
.served { fill: #6b2fa0 }
</style>
