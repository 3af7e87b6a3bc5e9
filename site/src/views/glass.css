.glass {
  position: relative;
  align-self: center;
  width: calc(var(--glass-height) * var(--aspect));
  height: var(--glass-height);
  overflow: hidden;
  border-radius: 5px;
  box-shadow: 0 0 0 4px #05050a, 0 0 0 5px #3d4158, 0 1.25rem 2.5rem #0008;
  outline-offset: 5px;
  cursor: ns-resize;
  touch-action: none;
  user-select: none;
}

.glass-phone { border-radius: 16px }
.glass-tablet { border-radius: 10px }

.thumb {
  position: absolute;
  right: 2px;
  width: 3px;
  border-radius: 2px;
  background: #8889;
}
