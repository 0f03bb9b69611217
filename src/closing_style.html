<style>
.closing { stroke-width: 2.5; stroke-dasharray: 8 4; stroke-linecap: butt; }
</style>
